import ./views/scene { Scene }

view Page() {
  <div class="page dark">
    <header><h1>"Cellar " <i>"to"</i> " Attic"</h1></header>
    <main><Scene house={:townhouse}/></main>
  </div>
}
