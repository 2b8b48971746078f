// The frame of the toolbox, and of the playback and the verdict, which take its place.
import ./save_warning { SaveWarning }

pub view ToolboxFrame(children: view(), ...section) {
  <section class="toolbox" ...>
    children()
    <SaveWarning/>
  </section>
}
