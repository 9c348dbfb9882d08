// A row of biscuits, with those that have been won filled in.
import ../rules/prize { most_biscuits }

pub view Biscuits(count: Int) {
  <span class="biscuits" role="img" aria-label="{count} of {most_biscuits} biscuits won">
    for i in 0..most_biscuits { <i class.won={i < count}></i> }
  </span>
}
