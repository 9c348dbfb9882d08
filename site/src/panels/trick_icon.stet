// The doorbell, the kettle or the telephone, as a small picture.
import ../rules/cast { Trick }
import ../stage/props { Instrument }

pub view TrickIcon(trick: Trick) {
  <svg class="trick-icon" viewBox="-28 -47 56 52" aria-hidden="true">
    <Instrument trick={trick}/>
  </svg>
}
