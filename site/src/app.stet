import ./views/scene { Scene }
import ./views/tap_cards { TapCards }

view Page() {
  <main class="page">
    <header>
      <h1>"The Singing Shower Pipes"</h1>
    </header>
    <Scene/>
    <TapCards/>
  </main>
}
