import icons { Icon }

// The heading of a step that's meant to be printed, with the button that prints it.
pub view PrintHeading(title: Str, about: Str) {
  <header>
    <hgroup>
      <h1>{title}</h1>
      <p>{about}</p>
    </hgroup>
    <button class="primary" on.click={Window.print()}><Icon name={icons.printer}/>"Print"</button>
  </header>
}
