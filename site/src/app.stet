import ./sheet { Sheet }

view Page() {
  <main>
    <h1>"Hops Up the Wires"</h1>
    <Sheet/>
  </main>
}
