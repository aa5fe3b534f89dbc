// A plant care diary that learns how long each pot takes to dry.
import ./views/shelves { Shelves }

view Page() {
  <main class="page">
    <h1>"Watering Diary"</h1>
    <div class="stack"><Shelves/></div>
  </main>
}
