import ./views/stage { Stage }
import ./views/timeline { Timeline }

view Page() {
  <main class="dark">
    <h1>"The Shadow Parade"</h1>
    <section class="theater panel" aria-label="The parade">
      <Stage/>
      <Timeline/>
    </section>
  </main>
}
