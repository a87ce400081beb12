// How figures and findings are put into words.
import ./rules/design { Design }
import ./rules/products { Hundredths, Kit }

pub fn kilowatts(watts: Int) -> Hundredths { Hundredths.units((watts + 5) / 10) }

pub fn array_kilowatts(design: Design, kit: Kit) -> Hundredths {
  kilowatts(design.panel_count() * kit.panel.watts)
}

pub table Standing | label: Str   | tone: Literal {
  failing          | "Fails"      | "danger"
  unstrung         | "No strings" | "warning"
  passing          | "Passes"     | "success"
}

pub fn standing(design: Design, kit: Kit) -> Standing {
  claim (result == :passing) == design.all_pass(kit)

  if design.strings.is_empty() { return :unstrung }
  if design.all_pass(kit) { :passing } else { :failing }
}
