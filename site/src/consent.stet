// A yes to something that loses records. Only this file can make one, so a function that takes a
// Consent can't be called without asking first.
import widgets/dialog

pub check Consent {}

pub fn ask(question: Text, accept: Text) -> Consent? {
  if await dialog.confirm(question, accept: accept, is_destructive: true) {
    Consent {}
  } else {
    none
  }
}
