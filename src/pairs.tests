// Generated pairs of listings, and a slow model of how they differ. The model follows the rules for
// --since in README.md and NOTES.md, and shares no code with the program.
import io
import random
import ./filling { Limits }
import ./input { Input }
import ./loading { Pair }
import ./samples { File, Sample, files_of, listing_of, many_files }

pub type Fate = kept | resized(u8) | copied | removed | added
pub data Listings { earlier: List<File> = [], later: List<File> = [] }

fn Listings.add(edit self, file: File, fate: Fate) {
  if fate is not :added { @earlier.push(file) }
  match fate {
    :kept | :added => @later.insert(0, file)
    :resized(size) => @later.push(File { ..file, size })
    :copied => @later.extend([file, File { ..file, size: 0 }])
    :removed => {}
  }
}

pub fn listings_of(drawn: [(Sample, Fate)]) -> Listings {
  var listings = Listings {}
  for (sample, fate) in drawn { listings.add(files_of([sample])[0], fate) }
  listings
}

pub fn long_listings(seed: u8, count: Size) -> Listings {
  var listings = Listings {}, rng = random.new(seed)
  fates = [Fate.kept, :kept, :resized(7), :copied, :removed, :added]
  for file in many_files(seed, count) { listings.add(file, fates[rng.below(fates.size)]) }
  listings
}

pub fn Listings.load(self, limits: Limits) -> Pair {
  io.save("earlier", listing_of(@earlier))
  io.save("later", listing_of(@later))
  loading.load_pair(Input.open("earlier", '\n'), Input.open("later", '\n'), limits)
}

// Each tuple has the earlier number and then the later.
pub data Plain {
  path: Text,
  is_folder: Bool,
  bytes: (Int, Int) = (0, 0),
  files: (Int, Int) = (0, 0),
  grown: Int = 0,
  freed: Int = 0,
  differs: Bool = false,
}

// Adds each file to its own entry and to every folder above it, and keeps the entries that differ.
// They're in order of name, with each folder after its contents.
pub fn Listings.plain_differences(self) -> List<Plain> {
  var sizes = Map<Text, (List<Int>, List<Int>)>(), entries = Map<(Text, Bool), Plain>()
  for file in @earlier { sizes.get_or_insert(file.path, ([], [])).0.push(file.size) }
  for file in @later { sizes.get_or_insert(file.path, ([], [])).1.push(file.size) }
  for whole, (before, after) in sizes {
    var places: List<(Text, Bool)> = [(whole, false)]
    for at, byte in whole.bytes {
      if byte == '/' { places.push((whole[..at + 1], true)) }
    }

    for (path, is_folder) in places {
      edit entry = entries.get_or_insert((path, is_folder), Plain { path, is_folder })
      entry.bytes = (entry.bytes.0 + before.sum(), entry.bytes.1 + after.sum())
      entry.files = (entry.files.0 + before.size, entry.files.1 + after.size)
      gain = after.sum() - before.sum()
      if gain > 0 { entry.grown += gain } else { entry.freed -= gain }
      if gain != 0 or before.size != after.size { entry.differs = true }
    }
  }

  entries.values()
    .filter(entry => entry.differs)
    .sorted_by(
      entry => "{entry.path}{if entry.is_folder { "\u{ffff}" } else { "" }}".split('/')
        .map(name => copy name)
    )
}
