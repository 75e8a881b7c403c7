// The store's folder sealed/, which has a plain file for each sealed bulletin, named by its id.
//
// A bulletin is sealed just when its file is there and verifies, so the log needn't record it.
import io
import ./folders { Location }
import ./identity { Id }
import ./verifying { Verified }

pub type SealedFiles { pub readonly location: Location }

pub type Found = missing | damaged | whole(Verified)

pub fn create_if_missing(top: Path) { io.make_folders("{top}/sealed") }

// `top` is the path of the store's open folder.
pub fn locate(folder: io.Folder, top: Path) -> SealedFiles {
  SealedFiles { location: folders.locate(folder, top, "{top}/sealed") }
}

pub fn SealedFiles.file_of(self, id: Id) -> Location { @location.child(id.text()) }

// Fails if the file is there but can't be read.
pub fn SealedFiles.read(self, folder: io.Folder, id: Id) -> Found {
  claim if succeeds and result is :whole(verified) {
    verified.id == id and folders.read returned verified.content
  }

  claim if succeeds and result is not :whole(_) {
    every folders.read(_, _) failed problem { problem.reason is :missing }
  }

  claim if succeeds and result is not :whole(_) {
    every folders.read(_, _) returned content { not id.matches(content) }
  }

  content = folders.read(folder, @file_of(id)) catch io.Error { reason: :missing, .. } {
    return :missing
  }

  if take verifying.verify(id, content) is some(verified) { :whole(verified) } else { :damaged }
}

pub fn SealedFiles.save(self, folder: io.Folder, verified: Verified) {
  claim before io.Folder.save(_, name, content, _, durable) {
    name == @file_of(verified.id).name and content == verified.content and durable
  }

  claim if succeeds { io.Folder.save returned _ }

  folder.save(@file_of(verified.id).name, verified.content)
}

// Makes the files' names durable.
pub fn SealedFiles.sync(self, folder: io.Folder) { folder.sync(@location.name) }

// The bulletins that have a file, whether or not it verifies.
pub fn SealedFiles.ids(self, folder: io.Folder) -> List<Id> {
  var ids = List<Id>()
  for name in folder.list_names(@location.name) {
    if identity.parse(name) is some(id) and id.text() == name { ids.push(id) }
  }

  ids
}
