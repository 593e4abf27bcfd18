//! Runs the built tool in a folder of a test's own.

use std::path::{Path, PathBuf};
use std::{ffi::OsStr, fs, os::unix::ffi::OsStrExt, process::Command};

/// An empty folder. Tests run side by side, so each has to give another name.
pub fn new_folder(test: &str) -> PathBuf {
    let folder = PathBuf::from(env!("CARGO_TARGET_TMPDIR")).join(test);
    if folder.exists() {
        fs::remove_dir_all(&folder).unwrap();
    }
    fs::create_dir_all(&folder).unwrap();
    folder
}

/// Returns the tool's standard output if it succeeds, and its standard error if it fails. The
/// arguments are split at spaces, and needn't be UTF-8.
pub fn run_in(folder: &Path, arguments: impl AsRef<[u8]>) -> Result<String, String> {
    let words = arguments.as_ref().split(|&byte| byte == b' ').map(OsStr::from_bytes);
    let mut tool = Command::new(env!("CARGO_BIN_EXE_stack_photos"));
    let output = tool.current_dir(folder).args(words).output().unwrap();
    let text = |bytes| String::from_utf8(bytes).unwrap();
    if output.status.success() {
        Ok(text(output.stdout))
    } else {
        Err(text(output.stderr))
    }
}
