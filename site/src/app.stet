import ./screens/opening { Opening }

view Page() {
  <main class="dark"><Opening/></main>
}
