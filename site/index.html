<!doctype html>
<html lang="en">
<head>
  <meta charset="utf-8">
  <meta name="viewport" content="width=device-width, initial-scale=1">
  <title>The Sailing Stones</title>
  <meta name="description" content="Aim one night's wind at a frozen desert pond, and let drifting ice push whole groups of stones along matching tracks.">
  <meta name="theme-color" content="#0b0f20">
  <link rel="icon" href="icon.svg">
  %SCRIPTS%
  %STYLES%
</head>
<body></body>
</html>
