// The pencil beside a figure, which opens a small form to change it.
import icons { Icon }
import widgets/menus

pub view Pencil(title: Str, children: view()) {
  <menus.Popover class="ghost icon small" aria-label={title} data-tip={title} popup_label={title}>
    view label() { <Icon name={icons.pencil}/> }
    children()
  </menus.Popover>
}

// A form that can be refused keeps the reason in a var called `problem`, and shows it with this.
pub view Problem(problem: Text?) {
  if problem is some(reason) { <p class="danger" role="alert">{reason}</p> }
}
