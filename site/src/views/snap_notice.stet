import ../inspection

pub view SnapNotice() {
  <div class="alert danger stack" role="alert">
    <p>
      <b>"Snap! "</b>
      "A weak splice gave way, and the loose end was mangled. Whatever was said on it is gone, but the rest can still be saved."
    </p>
    <div><button on.click={inspection.show_snapped_splice()}>"Take it to the bench"</button></div>
  </div>
}
