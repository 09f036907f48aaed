import ./rules/expedition
import ./land/atlas

view Page() {
  <main class="flow"><h1>"Where the Blue Boulders Began"</h1></main>
}
