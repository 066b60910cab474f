// The cliff that a passage is carved into. Its children are drawn on the rock.
pub view Mountainside(children: view()) {
  <div class="mountainside">
    <div class="peaks"></div>
    <div class="rock">children()</div>
  </div>
}
