// The panels and rows in which the Job screen lists things.
import icons { Icon }

pub view Listing(title: Str, noun: Str, hint: Str, children: view(), on.add) {
  <section class="listing panel" aria-label={title}>
    <header>
      <h2>{title}</h2>
      <button class="small" on.click={on.add()}><Icon name={icons.plus}/>"Add a {noun}"</button>
      <p>{hint}</p>
    </header>
    children()
  </section>
}

pub view Entry(name: Str, detail: Str = "", children: view(), aside: Str = "", on.edit) {
  <div class="entry">
    children()
    <div class="words">
      <strong>{name}</strong> if not detail.is_empty() { <small>{detail}</small> }
    </div>
    if not aside.is_empty() { <span class="aside">{aside}</span> }
    <button class="ghost icon small" aria-label="Edit {name}" on.click={on.edit()}>
      <Icon name={icons.pencil}/>
    </button>
  </div>
}
