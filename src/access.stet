// All that decides who may read a file.
import file_details
import io
import unix { FileInfo }

// `acl` is in Linux's own format, and is empty if the file has none.
pub data Access { user: Int, group: Int, mode: Int, acl: List<u8> }

pub fn Access.of(file: io.File) -> Access {
  acl: List<u8> = match FileInfo.get_attribute(file.handle, "system.posix_acl_access") {
    :ok(found) => found
    :failed(:missing | :unsupported) => []
    :failed(reason) => fail file.error(reason)
  }

  metadata = file_details.metadata_of(file)
  Access { user: metadata.user, group: metadata.group, mode: metadata.mode, acl }
}
