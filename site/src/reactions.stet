import icons { Icon }
import ./catalog { Product }
import ./mixing
import ./wording

// A warning for each pair of bottles in the kit that react.
pub view Reactions(kit: [Product]) {
  <div class="reactions">
    for at, (first, second) in mixing.reactions(kit) key at {
      <strong class="reaction">
        <Icon name={icons.flask_conical_off}/>{wording.reaction(first, second)}
      </strong>
    }
  </div>
}
