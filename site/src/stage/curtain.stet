// The curtain, which opens for the replay's overture and closes on its finale.
import ../words/script { Beat }

pub view Curtain(title: Str, beat: Beat, progress: F64) {
  closed = match beat.act {
    :overture => 1.0 - eased((progress - 0.3) / 0.35)
    :finale(_) => eased((progress - 0.55) / 0.25)
    else => 0.0
  }

  <div class="curtain" style.--closed={closed} aria-hidden="true">
    <div class="drape"></div>
    <div class="drape"></div>
    <p>
      if beat.act == :overture { {title} } else { "The End" }
    </p>
  </div>
}

fn eased(share: F64) -> F64 {
  x = share.clamp(0.0, 1.0)
  x * x * (3.0 - 2.0 * x)
}
