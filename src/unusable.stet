import io

// The reason that a trial can't be trimmed safely.
pub data Unusable { message: Text }

// The path starts at the trial's folder.
pub fn Unusable.new(root: io.Folder, path: Str, reason: Str) -> Unusable {
  Unusable { message: "{root.name_of(path)}: {reason}" }
}
