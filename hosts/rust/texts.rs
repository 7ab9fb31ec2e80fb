//! Prints a step, some ticks, some limits and a problem, which should match hosts/texts.txt.
use stet_gridlines::{layout, stet::Error, Axis, Kind, Level, Plot};

macro_rules! show {
    ($value:expr) => {
        let text = $value.to_text()?;
        assert!(text == $value.text()? && text == $value.to_string());
        println!("{text}");
    };
}

fn axis(low: f64, high: f64, level: f64) -> Axis {
    Axis { level: Some(level), ..Axis::with_defaults(low, high, 12.0) }
}

fn main() -> Result<(), Box<dyn std::error::Error>> {
    let plot = Plot::with_defaults(400.0);
    let seconds = Axis { kind: Kind::Seconds, ..axis(0.012, 0.34, 0.0) };
    let bytes = Axis { kind: Kind::Bytes, ..axis(1.2e9, 7.3e9, 0.0) };
    let scales = layout(&plot, &[seconds, bytes])?.scales;
    show!(scales[0].step);
    for tick in scales[0].ticks.iter().chain(scales[1].ticks.last()) {
        show!(tick);
    }

    let pressure = Axis { fixed_max: Some(1013.0), ..axis(1005.0, 1012.0, 0.0) };
    let capped = [axis(41.0, 143.0, 0.0), pressure];
    let with_mean = [axis(41.0, 143.0, 0.0), axis(-9.4, 27.6, 0.0), axis(3.0, 88.0, 52.37)];
    for axes in [&capped[..], &with_mean[..]] {
        if let Level::PreventedBy(limits) = layout(&plot, axes)?.level {
            for limit in limits {
                show!(limit);
            }
        }
    }

    if let Err(Error::Failed(problem)) = layout(&Plot { max_ticks: 2, ..plot }, &with_mean) {
        show!(problem);
    }
    Ok(())
}
