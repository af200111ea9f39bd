// Something that the page says until the hall next changes, even by an undo or in another tab.
import ./saved

// It's kept with the version of the hall that it's about.
pub type Notice<T> { posted: (T, Int)? = none }

pub fn Notice.new<T>() -> Notice<T> { Notice<T> {} }

// If it's about a change, make the change first.
pub fn Notice.post(edit self, take news: T) { @posted = (news, saved.version) }

pub fn Notice.clear(edit self) { @posted = none }

pub fn Notice.current(self) -> read T? {
  if @posted is some((news, version)) and version == saved.version { news } else { none }
}
