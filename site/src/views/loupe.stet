// A close look at one carpet's knots.
import extra/zoomable { Zoomable }
import ../art/picture { Picture }
import ../rules/carpet { Carpet }
import ../words
import ./shop_dialog { ShopDialog }

// A button that opens the loupe. Its children are its face.
pub view LoupeButton(carpet: Carpet, children: view(), ...button) {
  var is_open = false

  <button aria-label="Look closely at {carpet.name}" on.click={@is_open = true} ...>
    children()
  </button>
  if @is_open { <Loupe carpet={carpet} on.close={@is_open = false}/> }
}

view Loupe(carpet: Carpet, on.close) {
  live design = carpet.design

  <ShopDialog heading={carpet.name} class="loupe" aria-label={carpet.name} on.close={on.close()}>
    <div class="frame">
      <Zoomable label={words.describe(@design)} fills={true} wheel_zooms={true}>
        <Picture carpet={carpet} shows_knots={true} class="picture"/>
      </Zoomable>
    </div>
    <p class="provenance">
      "No. {carpet.serial} · {@design.size.width_cm} × {@design.size.length_cm} cm · "
      "{@design.weave.knots_per_cm2} knots to the cm². "
      "Its number is knotted into the top edge, so there's no other like it."
    </p>
  </ShopDialog>
}
