// Says when a box has more below, since a phone draws no scroll bar.
import browser
import icons { Icon }

// `children` is the one box that scrolls.
pub view ScrollHint(children: view(), ...div) {
  var has_more = false

  fn watch(frame: HTMLElement) {
    box = frame.first_element_child else panic("a hint is drawn around a box")
    measure(box)
    box.on_scroll(_ => measure(box))
    ResizeObserver(_ => measure(box)).observe(box)
    MutationObserver(_ => measure(box)).observe(box, child_list: true, subtree: true)
  }

  // The last few pixels are only padding.
  fn measure(box: Element) {
    @has_more = F64(box.scroll_height - box.client_height) - box.scroll_top > 4.0
  }

  <div class="hinted" on.mount={watch(element)} ...>
    children()
    if @has_more {
      <p class="more" aria-hidden="true">"Scroll for more"<Icon name={icons.chevron_down}/></p>
    }
  </div>
}
