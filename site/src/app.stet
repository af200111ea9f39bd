import ./views/timeline { Timeline }

view Page() {
  <main>
    <h1>"Warming the Village Hall"</h1>
    <Timeline/>
  </main>
}
