import ./stage { Stage }

view Page() {
  <main class="game dark">
    <header><h1>"Mattress in a Box"</h1></header>
    <div class="stage"><Stage/></div>
  </main>
}
