// A key to the tiles, for someone who has never seen a line scanned.
import ./marks { Marks }

pub view Legend() {
  <ul class="legend" aria-label="Key">
    <li><span class="swatch long"><Marks weights={[:long]}/></span>"long"</li>
    <li><span class="swatch"><Marks weights={[:short]}/></span>"short"</li>
    <li><span class="dotted">"dotted"</span>"can go either way: press it to choose"</li>
  </ul>
}
