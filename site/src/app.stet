import ./stage { Stage }
import ./wind_panel { WindPanel }

view Page() {
  <div class="page dark">
    <header>
      <h1>"The Sailing Stones"</h1>
    </header>
    <main>
      <Stage/>
      <WindPanel/>
    </main>
  </div>
}
