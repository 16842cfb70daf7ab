// Copies links to send.
import browser
import widgets/toasts

pub action copy_link(query: Href, subject: Text) {
  skip if running

  link = "{window.origin}{window.location.pathname}{query}"
  if await Clipboard.write(link) {
    toasts.show("A link to {subject} has been copied.", kind: :success)
  } else if link == window.location.href {
    toasts.show("The link couldn't be copied, but it's in the address bar.", kind: :warning)
  } else {
    toasts.show("The link couldn't be copied. It's {link}", kind: :warning, duration: 0s)
  }
}
