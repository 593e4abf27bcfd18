use stack_photos::{cut, draw_sources, merge, ppm};
use std::path::{Path, PathBuf};
use std::{env, error::Error, fs, process::ExitCode};
use stet_focus_stack::{Frame, Rectangle, Verdict};

const USAGE: &str = "usage: stack_photos [--crop] SHOT.ppm... -o MERGED.ppm SOURCES.ppm";

fn main() -> ExitCode {
    match run(&env::args_os().skip(1).map(PathBuf::from).collect::<Vec<_>>()) {
        Ok(()) => ExitCode::SUCCESS,
        Err(error) => {
            eprintln!("{error}");
            ExitCode::FAILURE
        }
    }
}

fn run(arguments: &[PathBuf]) -> Result<(), Box<dyn Error>> {
    let crops = arguments.first().is_some_and(|first| first.as_os_str() == "--crop");
    let arguments = &arguments[usize::from(crops)..];

    // Without the flag, a forgotten output would overwrite one of the shots.
    let [paths @ .., flag, merged_path, sources_path] = arguments else { return Err(USAGE.into()) };
    if flag.as_os_str() != "-o" || paths.is_empty() {
        return Err(USAGE.into());
    }

    refuse_to_overwrite(merged_path, paths.iter())?;
    refuse_to_overwrite(sources_path, paths.iter().chain([merged_path]))?;

    let (mut frame, first) = read(&paths[0])?;
    let mut shots = vec![first];
    for path in &paths[1..] {
        let (size, pixels) = read(path)?;
        if size != frame {
            let (path, first) = (path.display(), paths[0].display());
            return Err(format!("{path} isn't the same size as {first}").into());
        }
        shots.push(pixels);
    }

    let mut merged = merge(&frame, &shots)?;
    let no_rectangle = "can't crop, because the shots share no pixel";
    let crop = if crops { Some(merged.alignment.crop.ok_or(no_rectangle)?) } else { None };
    if let Some(part) = &crop {
        merged.pixels = cut(&frame, &merged.pixels, part);
        merged.sources = cut(&frame, &merged.sources, part);
        frame = Frame { width: part.width as i64, height: part.height as i64 };
    }

    write(merged_path, &frame, &merged.pixels)?;
    write(sources_path, &frame, &draw_sources(&merged.sources))?;

    let mut supplied = vec![0.0; shots.len()];
    for &source in &merged.sources {
        supplied[usize::from(source)] += 100.0 / merged.sources.len() as f64;
    }
    for ((path, verdict), share) in paths.iter().zip(&merged.alignment.verdicts).zip(supplied) {
        let path = path.display();
        match verdict {
            Verdict::Accepted(_) => println!("{path}: supplied {share:.0}%"),
            Verdict::Excluded(reason) => println!("{path}: excluded, because {reason}"),
        }
    }
    if let Some(Rectangle { left, top, width, height }) = crop {
        println!("cropped to left {left}, top {top}, width {width}, height {height}");
    }
    Ok(())
}

fn refuse_to_overwrite<'a>(
    output: &Path,
    mut kept: impl Iterator<Item = &'a PathBuf>,
) -> Result<(), String> {
    let target = resolved(output);
    match kept.find(|path| target.is_some() && resolved(path) == target) {
        Some(path) => Err(format!("{} would overwrite {}", output.display(), path.display())),
        None => Ok(()),
    }
}

/// Where a path leads, even if only its folder exists so far.
fn resolved(path: &Path) -> Option<PathBuf> {
    let in_folder = || {
        let folder = fs::canonicalize(Path::new(".").join(path.parent()?)).ok()?;
        Some(folder.join(path.file_name()?))
    };
    fs::canonicalize(path).ok().or_else(in_folder)
}

fn read(path: &Path) -> Result<(Frame, Vec<u8>), String> {
    let file = fs::read(path).map_err(|error| format!("{}: {error}", path.display()))?;
    ppm::decode(file).ok_or(format!("{} isn't an 8-bit binary PPM file", path.display()))
}

fn write(path: &Path, frame: &Frame, pixels: &[u8]) -> Result<(), String> {
    fs::write(path, ppm::encode(frame, pixels))
        .map_err(|error| format!("{}: {error}", path.display()))
}
