// Lists the pictures in a folder, and spreads their reading over the cores.
import cli
import cores
import io
import system
import ./files { Reader }
import ./names
import ./pgm { Damage }
import ./raster { Raster }

// A folder or a file that can't be used. The message names it.
pub data BadInput { message: Text }

// `pictures` has the files' names, in order.
pub type Folder { given: cli.File, pub readonly pictures: List<Text> }

pub fn Folder.list(given: cli.File) -> Folder {
  all = io.list_names(given.path()) catch e { fail BadInput { message: e.unquoted() } }
  folder = Folder { given, pictures: names.pictures_in_order(all) }
  if folder.pictures.is_empty() { fail folder.refusal("it has no .pgm files") }
  folder
}

pub fn Folder.refusal(self, reason: Str) -> BadInput {
  BadInput { message: "{@given.text()}: {reason}" }
}

pub fn Folder.refuse_twins(self) {
  (first, second) = names.twins(@pictures) else return
  both = [first, second].map(file => {
    is_utf8 = system.raw_name_bytes(file).utf8() is not none
    if is_utf8 { copy file } else { "{file} (whose name isn't UTF-8)" }
  })

  fail @refusal("{both.join(" and ")} would print alike")
}

// The results for some files, up to the first that couldn't be read.
type Batch<T> { results: List<T>, problem: Text? = none }

// Calls `examine` with each picture, on all cores. A held frame is only examined once.
pub fn Folder.map<T: Copy + Owned>(self, examine: concurrent fn(Raster) -> T) -> List<T> {
  batches = cores.map(divide(@pictures, cores.count()), batch => {
    var reader = Reader.new(), results = List<T>()
    for file in batch {
      is_repeat = reader.read("{@given.path()}/{file}") catch e {
        problem = match e {
          io.Error(error) => error.unquoted()
          Damage(damage) => "{@given.text()}/{file}: {damage.message}"
        }

        return Batch { results, problem }
      }

      results.push(if is_repeat { copy results[results.size - 1] } else { examine(reader.picture) })
    }

    Batch { results }
  })

  var all = List<T>()
  for batch in take batches {
    if batch.problem is some(message) { fail BadInput { message } }
    all.append(take batch.results)
  }

  all
}

// The batches get shorter, so that the cores finish together.
fn divide(pictures: [Text], core_count: Int) -> List<[Text]> {
  var batches = List<[Text]>(), rest = pictures
  while not rest.is_empty() {
    size = rest.size.ceil_div(2 * core_count)
    batches.push(rest[..size])
    rest = rest[size..]
  }

  batches
}
