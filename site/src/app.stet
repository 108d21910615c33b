view Page() {
  <main><h1>"Stopping While Ahead"</h1></main>
}
