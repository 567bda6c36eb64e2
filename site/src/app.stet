view Page() {
  <main class="flow"><h1>"How Many Zebras"</h1></main>
}
