// First names go in and out of fashion, so the early generations have their own.
import random { Rng }
import ./chance { pick }
import ./family { Sex }

const old_female = split("""
  Ada Agnes Alma Amalia Augusta Beatrix Bertha Blanche Cecily Clara Cora Delia Dinah Dora Edith
  Effie Elsie Enid Esther Etta Fanny Flora Freda Gerda Greta Hattie Hedda Hester Hilda Ida Ines
  Irma Josefa Lavinia Leonie Lottie Mabel Marta Maud Millie Minna Myrtle Nettie Olga Opal Pearl
  Petra Rhoda Rosa Selma Sybil Thea Una Vera Viola Wilma Winnie Zelda
  """)

const old_male = split("""
  Abel Albert Alonzo Ambrose Amos Anton Archie Barnaby Basil Bruno Caleb Casper Cecil Clement
  Cyrus Edgar Edmund Elias Emil Enoch Ernest Ezra Fergus Floyd Gideon Gustav Hector Homer Horace
  Hugo Ignatz Isidor Ivor Jasper Jethro Lionel Linus Magnus Milton Moses Ned Olaf Orson Oswald
  Otto Percy Reuben Rufus Silas Stanley Thaddeus Tobias Ulric Vernon Virgil Walter Wilbur Zeke
  """)

const new_female = split("""
  Aisha Alice Amara Anika Anna Asha Bea Bianca Bonnie Camila Carmen Chloe Cleo Daisy Dana Elena
  Eliza Emi Erin Esme Eva Farah Faye Fern Fiona Freya Gemma Gwen Hana Hazel Holly Imani Iris Isla
  Ivy Jade Jill Joy June Kate Keira Lara Layla Leah Lena Lily Lola Lucy Maeve Mara Maya Mei Mina
  Molly Nadia Naomi Nell Nia Nina Noor Nora Olive Paula Phoebe Pia Poppy Priya Rita Robin Ruby
  Ruth Sadie Sara Sofia Suki Tara Tess Tilly Uma Willa Wren Yara Yuki Zara Zoe
  """)

const new_male = split("""
  Adam Ali Amir Andre Arjun Arlo Ben Carl Cole Colin Dan Dev Diego Dylan Eli Emeka Eric Evan Felix
  Finn Frank Gabe Gus Hal Hank Hassan Henry Hiro Ian Idris Isaac Ivan Jack Jamal Joel Jonah Jude
  Kai Kenji Kit Kofi Lars Leo Levi Liam Luca Luis Malik Marco Mateo Max Miles Milo Nate Nico Nils
  Noah Omar Oscar Owen Pablo Paul Pete Quinn Rafa Ravi Ray Remy Rohan Rory Sam Sean Seth Simon
  Tariq Theo Toby Tom Umar Victor Wes Will Xavi Yusuf Zach
  """)

const surnames = split("""
  Abara Abbott Acosta Adeyemi Aldous Amato Appleby Baptiste Barlow Bell Bergman Birch Bloom Boateng
  Bramble Brandt Bright Caruso Castillo Chandra Chen Clay Cohen Costa Crane Cruz Dahl Darrow Delgado
  Diallo Doyle Drake Dubois Dunn Eze Fairley Farouk Finch Flores Fontaine Fox Frost Galway Garcia
  Gill Goodwin Gupta Haddad Hale Hart Hassani Hayashi Holm Honey Hughes Ibarra Ito Iyer Jansen Joshi
  Kaplan Keane Khan Kim Kovac Lamb Lark Laurent Lind Lopez Lovell Mbeki Meadows Mendes Mensah Moreau
  Mori Moss Murphy Nair Nakano Nash Nguyen Novak Nowak Oakes Okafor Olsen Ortiz Osei Park Patel
  Pepper Petrov Pike Plum Quill Quist Rahman Reed Reyes Rossi Rowan Sato Sayed Shaw Silva Singh
  Sparrow Stone Swift Tan Thorne Torres Tran Underhill Vance Varga Vega Vogel Walsh Webb Weiss Wilde
  Wong Yang Yates Young Zamora Zhou
  """)

const first_modern_generation = 5

fn split(names: Str) -> List<Text> { names.words().map(name => Text(name)) }

pub fn any_surname(edit rng: Rng) -> Text { pick(surnames, edit rng) }

// Chooses a first name that nobody with this surname has, as long as there's one left.
pub fn christen(
  sex: Sex,
  generation: Int,
  surname: Str,
  edit taken: Set<Text>,
  edit rng: Rng,
) -> Text {
  names = in_fashion(sex, generation)
  start = rng.below(names.size)
  for offset in 0..names.size {
    name = names[(start + offset) % names.size]
    if taken.add("{name} {surname}") { return name }
  }

  names[start]
}

fn in_fashion(sex: Sex, generation: Int) -> [Text] {
  match (sex, generation < first_modern_generation) {
    (:female, true) => old_female
    (:male, true) => old_male
    (:female, false) => new_female
    (:male, false) => new_male
  }
}
