// How wide a viewer draws text. These widths were measured in a browser, in Liberation Sans, which
// has the same ones as Arial and Helvetica. Each is in hundredths of the font's size, and is the
// greater of the bold and the regular.
const widths: List<(Int, Text)> = [
  (24, "'"),
  (28, " ,./I\\ijl|·ÌÍÎÏìíîïΙι"),
  (34, "!()-:;[]`ft"),
  (39, "*r\{}"),
  (42, "г"),
  (46, "ξτζ"),
  (50, "\"εтzзк"),
  (56, "ς÷#$0123456789J_aceksvxyàáâãäåçèéêëýÿγθκλνаесухэ–"),
  (59, "Гχ+<=>^~×υчя"),
  (62, "ΓβδКнп?FLTZbdghnopqußðñòóôõöøùúûüþΖΣΤαημορТбвийорць"),
  (65, "ЗУдлΞ"),
  (67, "EPSVXYÈÉÊËÝÞΕΛΡΥΧЕРХ"),
  (73, "σЛЧжΔφБДИЙПЬЭ&ABCDHKNRUÀÁÂÃÄÅÇÐÑÙÚÛÜΑΒΗΚΝΠАВНСЯъ"),
  (78, "ЦмψπGOQwÒÓÔÕÖØΘΟО"),
  (84, "ΩΦMΜΨМш"),
  (89, "ωщФыюЪф%mæ"),
  (95, "ЖW"),
  (100, "ЫÆ→—"),
  (104, "Ш@ЩЮ"),
]

const width_of: Map<Char, Int> =
  Map.of_pairs(widths.flat_map(((width, letters)) => letters.char_list().map(c => (c, width))))

pub fn measured_characters() -> List<Char> { width_of.keys() }

pub fn drawn_width(text: Str, size: F64) -> F64 {
  hundredths = text.char_list().sum(c => width_of.get(c) else panic("{c} hasn't been measured"))
  F64(hundredths) * size / 100
}
