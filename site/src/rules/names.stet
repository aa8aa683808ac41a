// Everyone has a name, which follows from their id.
const given_names: List<Text> = """
  Ada Amara Anders Anouk Arjun Ayla Bao Bruno Calla Chidi Dara Diego Eero Elif Emeka Esme Farid
  Freya Goran Hana Idris Ines Ivo Jia Joaquin Juno Kai Keziah Kofi Leila Lev Lucia Maren Mateo Mei
  Nadia Niko Noor Odile Omar Oren Petra Priya Quinn Rafa Ravi Rosa Sana Soren Suki Tariq Tove Uma
  Vera Wren Xan Yara Yusuf Zora
  """.words()
  .list()
  .map(word => word.utf8_lossy())

const family_names: List<Text> = """
  Abara Achterberg Adeyemi Alvarez Aoki Baptiste Bergstrom Bianchi Cardoso Chen Costa Dahl Demir
  Diallo Duarte Eriksen Farouk Fontaine Garza Gupta Haddad Herschel Holm Ibarra Iqbal Ito Jansen
  Joshi Kamara Kim Kovacs Kuiper Lassell Lindqvist Lopez Mbeki Mendes Moreau Nakamura Nguyen Novak
  Okafor Olsen Ortega Park Petrov Quispe Rahman Reyes Rossi Sato Silva Singh Tanaka Torres Umarov
  Varga Walker Yilmaz Zhang Ziegler
  """.words()
  .list()
  .map(word => word.utf8_lossy())

// The lists' sizes are different primes, so no name repeats until every pair has been used.
pub fn name_of(id: u32) -> Text {
  given = given_names[Int(id) * 23 % given_names.size]
  "{given} {family_names[Int(id) * 38 % family_names.size]}"
}

expect Set.of(List.filled_by(59 * 61, id => name_of(u32(id)))).size == 59 * 61
