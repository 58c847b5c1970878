import ./stage { Stage }

view Page() {
  <main>
    <header><h1>"What the Cords Carry"</h1></header>
    <Stage/>
  </main>
}
