import ../helpers { archive_of }
import ../rules/archive { Archive }
import ../rules/grounds { Grounds }

// What the last line replies to, why, and after how many seconds.
fn last_link(lines: [Text]) -> (Int?, Grounds, Int?) {
  (archive, last) = (archive_of(lines), lines.size - 1)
  (archive.parent(last), grounds.of_link(archive, last), archive.wait_for(last))
}

fn after_two_yoans(words: Str) -> (Int?, Grounds, Int?) {
  last_link([
    "[2019-03-04 20:00] <Yoan_88> tengo una fuente de 500w",
    "[2019-03-04 20:02] <Yoan_95> yo tambien tengo una fuente de 500w",
    "[2019-03-04 20:03] <Chino> {words}",
  ])
}

test "a line that's pasted from Yoan_88 isn't linked to Yoan_95" {
  expect after_two_yoans("<Yoan_88> tengo una fuente de 500w <- cuanto pides?") == (0, :quoted, 180)
}

test "a nick with its number is one person's, and without it is a clue to both" {
  expect after_two_yoans("Yoan_88: cuanto pides?") == (0, :named, 180)
  expect after_two_yoans("Yoan: cuanto pides?") == (1, :named, 60)
}

fn after_two_joses(words: Str) -> Archive {
  archive_of([
    "4/3/19, 20:00 - José Luis: alguien tiene un cable?",
    "4/3/19, 20:01 - José Ramón: quien vende una fuente?",
    "4/3/19, 20:02 - Chino: {words}",
  ])
}

test "an answer to José Luis leaves José Ramón unanswered" {
  archive = after_two_joses(each("José Luis: yo tengo uno", "José Luis yo tengo uno"))
  expect archive.parent(2) == 0 and archive.time_to_answer(0) == 120 and archive.is_unanswered(1)
  expect after_two_joses("José: yo tengo uno").parent(2) == 1
}

// Each shares a part of their name with others. The last three are only ever bystanders.
table Member | called: Str      | in_a_hurry: Str {
  yoan_88    | "Yoan_88"        | "yoan_88_"
  yoan_95    | "Yoan_95"        | "YOAN_95"
  yoan_885   | "Yoan_885"       | "yoan_885"
  yoan7      | "Yoan7"          | "yoan7"
  jose_luis  | "José Luis"      | "jose luis"
  jose_ramon | "José Ramón"     | "JOSE RAMON"
  luis_perez | "Luis Pérez"     | "luis perez"
  longest    | "José Ana Pérez" | "jose ana perez"
  el_chino   | "El Chino"       | "el chino"
  chino_diaz | "Chino Díaz"     | "chino diaz"
  ana_flower | "Ana 🌸"         | "ana 🌸"
  yoan       | "Yoan"           | ""
  luis       | "Luis"           | ""
  ana        | "Ana"            | ""
}

table Form  | pattern: Str                                    | grounds: Grounds {
  addressed | "NAME: cuanto pides?"                           | :named
  unmarked  | "NAME cuanto pides?"                            | :named
  at_sign   | "@NAME cuanto pides?"                           | :named
  last      | "cuanto pides, NAME?"                           | :named
  pasted    | "<NAME> vendo una fuente <- cuanto?"            | :quoted
  run_on    | "<NAME> vendo una fuente cuanto pides?"         | :quoted
  typed     | "> NAME: vendo una fuente <- cuanto?"           | :quoted
  stamped   | "[9/3 07:00] NAME: vendo una fuente <- cuanto?" | :quoted
}

type Speakers = List<Member> where it.size <= 8

test "a name that's written whole points to that member, and never to anybody else" (
  speakers: Speakers,
  meant: Member,
  is_hurried: Bool,
) {
  if meant.in_a_hurry.is_empty() { return }
  name = if is_hurried { meant.in_a_hurry } else { meant.called }
  earlier = List.filled_by(speakers.size, n => "20:0{n} <{speakers[n].called}> vendo una fuente")
  latest = speakers.find_last_where(it => it == meant)
  for form in Form.all {
    reply = "20:10 <Di> {form.pattern.replace("NAME", name)}"
    archive = archive_of(earlier + [reply, "23:00 <{meant.called}> hola"])
    why = grounds.of_link(archive, speakers.size)
    linked = if why is :named | :quoted { archive.parent(speakers.size) } else { none }
    expect (form, linked) == (form, latest)
    if latest is not none { expect why == form.grounds }
  }
}

// Whom the words point to, by a mention or a quotation, once each of these has spoken.
fn pointed_to(members: [Str], words: Str) -> Text {
  lines = members.map(name => "20:00 <{name}> vendo una fuente")
  (parent, why, _) = last_link(lines + ["20:01 <Di> {words}"])
  if why is :named | :quoted and parent is some(it) { members[it] } else { "nobody" }
}

test pointed_to {
  ["Yoan_88", "Yoan_95"], "Yoan88: hola"                       => "Yoan_88"
  ["Yoan_95", "Yoan_88"], "Yoan, 95 pesos"                     => "Yoan_88"
  ["Yoan", "Yoan_95"], "Yoan: cuanto?"                         => "Yoan_95"
  ["Yoan", "Yoan_95"], "> Yoan: vendo una fuente"              => "Yoan_95"
  ["Yoan", "Yoan_95"], "<Yoan> vendo una fuente"               => "Yoan"
  ["Yoan_95"], "<Yoan> vendo una fuente"                       => "Yoan_95"
  ["Yoan", "Yoan_95"], "Yoan_77: cuanto?"                      => "nobody"
  ["Yoan", "Yoan_95"], "yoan77: cuanto?"                       => "nobody"
  ["Yoan", "Yoan_95"], "<Yoan_77> vendo una fuente"            => "nobody"
  ["José Luis", "José Ramón"], "José: Luis tiene uno"          => "José Ramón"
  ["José Luis", "José Luis Pérez"], "José Luis: hola"          => "José Luis"
  ["José Luis Pérez", "José Luis"], "José Luis Pérez: hola"    => "José Luis Pérez"
  ["José Luis Pérez", "José Ramón"], "José Luis: hola"         => "José Luis Pérez"
  ["José Luis Pérez", "José"], "> José Luis: vendo una fuente" => "José Luis Pérez"
  ["José Luis", "José"], "> José Luis dijo: vendo una fuente"  => "José Luis"
  ["Ana", "Bo"], "> Ana dijo: vendo una fuente"                => "Ana"
  ["José Ramón"], "José Antonio: hola"                         => "nobody"
  ["José Ramón"], "> José Antonio: vendo una fuente"           => "nobody"
  ["José Ramón", "Bo"], "José prueba: esto"                    => "José Ramón"
  ["José Ramón", "Bo"], "José, Windows: no"                    => "José Ramón"
  ["Raúl_1", "Raul_1", "Raul_2"], "Raúl_1: hola"               => "Raul_1"
  ["El Otro", "Bo"], "El Otro: hola"                           => "El Otro"
  ["Pepe", "Bo"], "Pepe C:/dos es la carpeta"                  => "Pepe"
  ["Yoan7", "Pepe", "Bo"], "Pepe Yoan7: miren"                 => "Pepe"
  ["El Otro", "Bo"], "usa el otro"                             => "nobody"
  [":)", "Bo"], ":): gracias"                                  => ":)"
  [":)", "Bo"], "gracias :)"                                   => "nobody"
  ["53 5 2345678", "Bo"], "@5352345678 gracias"                => "53 5 2345678"
}
