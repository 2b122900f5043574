// Shed in One Piece: split a dragon's seams so that its skin unrolls flat.
import ./stage { Stage }

view Page() {
  <div class="game dark">
    <header><h1>"Shed in One Piece"</h1></header>
    <main><div class="cave"><Stage/></div></main>
  </div>
}
