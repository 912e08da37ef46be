// The parchment in a dialog that stops play.

pub view Leaf(title: Str, is_grim: Bool = false, children: view(), choices: view()) {
  // No button starts with the focus, since the next key may have been meant for "Wait a step".
  <div class="leaf parchment" class.grim={is_grim} tabindex="-1" autofocus>
    <h2>{title}</h2>
    children()
    <footer>choices()</footer>
  </div>
}

pub view Account(children: view()) { <p class="account">children()</p> }
