use stack_photos::{cut, draw_sources, merge, merge_framed_like, ppm};
use std::path::{Path, PathBuf};
use std::{env, error::Error, ffi::OsString, fs, io, process::ExitCode};
use stet_focus_stack::{Frame, Rectangle, Verdict};

const USAGE: &str =
    "usage: stack_photos [--crop] [--frame-like SHOT.ppm] SHOT.ppm... -o MERGED.ppm SOURCES.ppm";

fn main() -> ExitCode {
    match run(&env::args_os().skip(1).map(PathBuf::from).collect::<Vec<_>>()) {
        Ok(()) => ExitCode::SUCCESS,
        Err(error) => {
            eprintln!("{error}");
            ExitCode::FAILURE
        }
    }
}

#[derive(Default)]
struct Options<'a> {
    crops: bool,
    frame_like: Option<&'a Path>,
}

/// Returns the options and what follows them. Each counts once.
fn split_options(mut arguments: &[PathBuf]) -> (Options<'_>, &[PathBuf]) {
    let mut options = Options::default();
    loop {
        arguments = match arguments {
            [flag, rest @ ..] if flag.as_os_str() == "--crop" && !options.crops => {
                options.crops = true;
                rest
            }
            [flag, shot, rest @ ..]
                if flag.as_os_str() == "--frame-like" && options.frame_like.is_none() =>
            {
                options.frame_like = Some(shot);
                rest
            }
            _ => return (options, arguments),
        };
    }
}

fn run(arguments: &[PathBuf]) -> Result<(), Box<dyn Error>> {
    let (Options { crops, frame_like }, arguments) = split_options(arguments);

    // Without the flag, a forgotten output would overwrite one of the shots.
    let [paths @ .., flag, merged_path, sources_path] = arguments else { return Err(USAGE.into()) };
    if flag.as_os_str() != "-o" || paths.is_empty() {
        return Err(USAGE.into());
    }

    refuse_to_overwrite(merged_path, paths.iter())?;
    refuse_to_overwrite(sources_path, paths.iter().chain([merged_path]))?;
    let named = frame_like.map(|shot| index_among(paths, shot)).transpose()?;

    let (mut frame, first) = read(&paths[0])?;
    let mut shots = vec![first];
    for path in &paths[1..] {
        let (size, pixels) = read(path)?;
        if size != frame {
            let (path, first) = (path.display(), paths[0].display());
            return Err(format!("{path} isn't the same size as {first}").into());
        }
        shots.push(pixels);
    }

    let mut merged = match named {
        Some(index) => merge_framed_like(&frame, &shots, index as i64)?,
        None => merge(&frame, &shots)?,
    };
    let no_rectangle = "can't crop, because the shots share no pixel";
    let crop = if crops { Some(merged.alignment.crop.ok_or(no_rectangle)?) } else { None };
    if let Some(part) = &crop {
        merged.pixels = cut(&frame, &merged.pixels, part);
        merged.sources = cut(&frame, &merged.sources, part);
        frame = Frame { width: part.width as i64, height: part.height as i64 };
    }

    write(merged_path, &frame, &merged.pixels)?;

    // On a disk that ignores case, two new names may only now turn out to be one file.
    refuse_to_overwrite(sources_path, [merged_path].into_iter())?;
    write(sources_path, &frame, &draw_sources(&merged.sources))?;

    let mut supplied = vec![0.0; shots.len()];
    for &source in &merged.sources {
        supplied[usize::from(source)] += 100.0 / merged.sources.len() as f64;
    }
    for ((path, verdict), share) in paths.iter().zip(&merged.alignment.verdicts).zip(supplied) {
        let path = path.display();
        match verdict {
            Verdict::Accepted(_) => println!("{path}: supplied {share:.0}%"),
            Verdict::Excluded(reason) => println!("{path}: excluded, because {reason}"),
        }
    }
    if named.is_some() {
        println!("framed like {}", paths[merged.alignment.reference].display());
    }
    if let Some(Rectangle { left, top, width, height }) = crop {
        println!("cropped to left {left}, top {top}, width {width}, height {height}");
    }
    Ok(())
}

/// The first shot that's spelled just so. As paths, `a//b` and `a/b` would be equal.
fn index_among(shots: &[PathBuf], named: &Path) -> Result<usize, String> {
    let index = shots.iter().position(|shot| shot.as_os_str() == named.as_os_str());
    index.ok_or(format!("can't frame like {}, because it isn't among the shots", named.display()))
}

fn refuse_to_overwrite<'a>(
    output: &Path,
    mut kept: impl Iterator<Item = &'a PathBuf>,
) -> Result<(), String> {
    let target = target_of(output);
    match kept.find(|path| target.is_some() && target_of(path) == target) {
        Some(path) => Err(format!("{} would overwrite {}", output.display(), path.display())),
        None => Ok(()),
    }
}

/// What tells one file from another, whatever it's called.
#[derive(PartialEq)]
enum Target {
    Existing(FileId),
    /// The folder that writing would make it in, and its name there.
    New(FileId, OsString),
}

/// It's none if nothing could be written there, as when the folder is missing or links go in a circle.
fn target_of(path: &Path) -> Option<Target> {
    match file_id(path) {
        Ok(file) => Some(Target::Existing(file)),
        Err(error) if error.kind() == io::ErrorKind::NotFound => {
            let folder = Path::new(".").join(path.parent()?);
            match fs::read_link(path) {
                Ok(onward) => target_of(&folder.join(onward)),
                Err(_) => Some(Target::New(file_id(&folder).ok()?, path.file_name()?.into())),
            }
        }
        Err(_) => None,
    }
}

/// Its device and its number there, which hard links share.
#[cfg(unix)]
type FileId = (u64, u64);

#[cfg(unix)]
fn file_id(path: &Path) -> io::Result<FileId> {
    use std::os::unix::fs::MetadataExt;
    fs::metadata(path).map(|file| (file.dev(), file.ino()))
}

/// Elsewhere, Rust has no stable way to tell that two files are hard links.
#[cfg(not(unix))]
type FileId = PathBuf;

#[cfg(not(unix))]
fn file_id(path: &Path) -> io::Result<FileId> {
    fs::canonicalize(path)
}

fn read(path: &Path) -> Result<(Frame, Vec<u8>), String> {
    let file = fs::read(path).map_err(|error| format!("{}: {error}", path.display()))?;
    ppm::decode(file).ok_or(format!("{} isn't an 8-bit binary PPM file", path.display()))
}

fn write(path: &Path, frame: &Frame, pixels: &[u8]) -> Result<(), String> {
    fs::write(path, ppm::encode(frame, pixels))
        .map_err(|error| format!("{}: {error}", path.display()))
}
