// The frame for the sign-in form, the password screens and refusals.
import ../../share/design
import ./drawings { BarnDrawing }
import ./layout { Layout }

// Its drawing is only an emblem, since a visitor may not see the real barn.
pub view Porch(children: view()) {
  live emblem = design.king_post_barn(4, has_doors: true)

  <main class="porch">
    <div class="dark slate" aria-hidden="true">
      <BarnDrawing frame={@emblem} raised={@emblem.order[..3]}/>
    </div>
    children()
  </main>
}

pub view PorchLayout(children: view()) in Layout { <Porch>children()</Porch> }
