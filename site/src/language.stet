// The language that was last chosen in this browser. Each language is a document of its own, and a
// plain host always sends the English one for the site's own address.
import browser
import locale

// A plain host goes by the document's name, and `stet run` by `lang`.
pub const english: Href = "./index.html?lang=en"
pub const arabic: Href = "./index.ar.html?lang=ar"

// Call this as the link to the other language is pressed.
pub fn choose_other() {
  claim before Storage.set(_, key, _) { key == "language" }

  is_arabic = locale.language() == "ar"
  _ = Storage.set(:device, "language", if is_arabic { "en" } else { "ar" })

  // The page that's being left names its own language, so Back finds it as it was.
  window.history.replace_state(window.history.state, "", if is_arabic { arabic } else { english })
}

// The Arabic page takes this one's place in the history, so that Back doesn't bounce forward again.
task follow_choice {
  asks_for_english = URLSearchParams(window.location.search).get("lang") == "en"
  if locale.language() == "en"
      and not asks_for_english
      and Storage.get(:device, "language") == "ar" {
    window.location.replace(arabic)
  }
}
