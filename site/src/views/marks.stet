// The bar and the cup that stand for long and short.
import ../rules/chart { weights_of }
import ../rules/feet { split_into_feet }
import ../rules/pattern { Place, Weight }

pub view Marks(weights: [Weight]) {
  <span class="marks" aria-hidden="true">
    for index, weight in weights key index { <i class="mark-{weight.name}"></i> }
  </span>
}

// A whole pattern, foot by foot. Places that an allowance can change are drawn in gold.
pub view Rhythm(places: [Place]) {
  <span class="rhythm" role="img" aria-label={weights_of(places).map(it => it.name).join(" ")}>
    for index, foot in split_into_feet(places) key index {
      <span class="marks" class.before-pause={foot.last()?.ending == :pause}>
        for at, place in foot key at {
          <i
            class="mark-{place.kind.weight.name}"
            class.free={place.kind is not :long | :short}
          ></i>
        }
      </span>
    }
  </span>
}
