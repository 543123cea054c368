// The bar under the pitch.
import icons { Icon }
import ../state/sorting

pub view Controls() {
  <div class="controls">
    <button class="sort" class.primary={not sorting.is_sorted} on.click={sorting.toggle()}>
      if sorting.is_sorted {
        <Icon name={icons.waypoints}/>
        "Weave back into the web"
      } else {
        <Icon name={icons.shapes}/>
        "Sort into shapes"
      }
    </button>
  </div>
}
