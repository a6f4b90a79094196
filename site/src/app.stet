import ./art/llama { Llama }
import ./library

const monday = library.story(1)

view Page() {
  <main>
    <h1>"Why the Llama Sat"</h1>
    <svg viewBox="0 0 320 330" width="480" role="img" aria-label="{monday.llama} sits">
      <Llama coat={monday.coat} wearing={monday.morning.schedule} pose={:sitting} mood={:haughty}/>
    </svg>
  </main>
}
