// Finds the saved bounces beneath a folder.
import file_trees
import io
import system

// `files` are paths within the folder, and `errors` are about what couldn't be looked into.
pub data Listing { files: List<Text> = [], errors: List<io.Error> = [] }

// Lists the regular files in byte order of path, without links or anything under a dotted name.
pub fn list(folder: io.Folder) -> Listing {
  var listing = Listing {}
  file_trees.walk_in(folder, entry => {
    if entry.name.starts_with(".") { return :skip }

    path = system.decode_file_name(entry.relative_path)
    match entry.event {
      :found(:file) => listing.files.push(path)
      :failed(reason) => listing.errors.push(folder.error(path, reason))
      else => {}
    }

    :enter
  }) catch e {
    listing.errors.push(e)
  }

  // The walk sorts each folder by itself, which puts a/1 ahead of a.eml.
  listing.files.sort_by(file => system.raw_name_bytes(file))
  listing
}
