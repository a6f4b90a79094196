import ./art/scene { Scene, Yard }
import ./library

const monday = library.story(1)

view Page() {
  scene = Scene { coat: monday.coat, done: monday.morning.schedule, pose: :sitting, mood: :haughty }

  <main class="light">
    <h1>"Why the Llama Sat"</h1>
    <Yard scene={scene} width="480" aria-label="{monday.llama} sits"/>
  </main>
}
