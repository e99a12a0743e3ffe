import random { Rng }

const given_names = """
  Ada Aiko Alba Amir Anders Anika Arjun Astrid Ayo Bao Bea Bruno Camila Carlos Chidi Chloe Dalia
  Darius Dev Elena Eli Emeka Emma Esra Farah Felix Freya Gabriel Grace Hana Hassan Hugo Ida Imani
  Ines Ivan Jamal Jin Jonas Julia Kai Kamala Kenji Lars Leila Liam Lucia Malik Mara Mateo Mei Nadia
  Niko Noor Olga Omar Oscar Paloma Priya Rafael Rosa Ruth Sam Sanjay Sofia Tariq Tess Theo Uma Vera
  Wei Yara Yusuf Zoe
  """.words()
  .list()
  .map(word => Text(word))

const family_names = """
  Abara Adler Ahmed Alvarez Baker Banerjee Becker Berg Bianchi Brooks Castro Chen Cohen Costa Dang
  Diallo Dubois Eriksen Evans Farouk Fischer Flores Garcia Gupta Haddad Hansen Hayes Horvat Ito
  Ivanov Jensen Kaplan Kaya Khan Kim Kowalski Lang Larsen Lopez Mbeki Mensah Meyer Molina Moreau
  Murphy Nair Nguyen Novak Okafor Olsen Ortiz Park Patel Petrov Quinn Rahman Reyes Rossi Santos Sato
  Shah Silva Singh Suzuki Tan Torres Varga Vega Walsh Wang Weber Wright Yilmaz Young Zhou
  """.words()
  .list()
  .map(word => Text(word))

const company_names: List<Text> = [
  "Fernhill", "Larkspur", "Tidewater", "Copperline", "Windrow", "Alderbrook", "Quarry Lane",
]

pub fn person_name(edit rng: Rng) -> Text {
  "{given_names[rng.below(given_names.size)]} {family_names[rng.below(family_names.size)]}"
}

pub fn company_name(seed: Int) -> Text {
  "{company_names[seed.floor_mod(company_names.size)]} Robotics"
}
