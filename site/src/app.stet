import ./notebook { Notebook }
import ./stage { Stage }
import ./wind_panel { WindPanel }

view Page() {
  <div class="page dark">
    <header>
      <h1>"The Sailing Stones"</h1>
    </header>
    <main>
      <Stage/>
      <div class="side-column"><Notebook/><WindPanel/></div>
    </main>
  </div>
}
