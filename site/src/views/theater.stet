// The picture, with its tabs above and its caption and controls below.
import widgets/tabs
import ../state/scene { Scene }
import ./caption { Caption }
import ./stage { Stage }
import ./timeline { Timeline }

pub view Theater() {
  <section class="theater panel" aria-label="The parade">
    <tabs.Tabs
      id="scenes"
      aria-label="Shadows"
      items={Scene.all}
      selected={scene.shown}
      on.select={scene.show(value)}
    >
      view label(choice) { {choice.label} }
    </tabs.Tabs>
    <tabs.Panel id="scenes"><Stage/></tabs.Panel>
    <Caption/>
    <Timeline/>
  </section>
}
