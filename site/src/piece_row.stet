// What the rows of the list have in common.
import ./scene { Spot }
import ./stage

// A row that lights up its piece of the fort while it's pointed at, or has the focus anywhere in
// it. It's a div since a heading's row isn't a whole item of its list, as an activity's is.
pub view PieceRow(piece: Spot, children: view(), ...div) {
  <div
    ...
    on.pointerenter={stage.single_out(piece)}
    on.pointerleave={stage.single_out(none)}
    on.focusin={stage.single_out(piece)}
    on.focusout={stage.single_out(none)}
  >
    children()
  </div>
}
