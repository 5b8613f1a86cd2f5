import ./helpers { findings_of, series }

expect ms(16_666_667) == "16.67 ms" and ms(4_000_000) == "4.00 ms"
expect ms(412_300) == "0.412 ms" and ms(12_340) == "0.0123 ms" and ms(1) == "0.000001 ms"
expect change(400, 600) == "+50%" and change(600, 400) == "−33%" and change(400, 425) == "+6.3%"

fn summary_of(levels: [F64]) -> Text { summary(findings_of(series(levels))) }

expect summary_of([4.0]) == "One build, at 4.00 ms"
expect summary_of([4.0, 4.1, 4.05]) == "Level at 4.05 ms"
expect summary_of([6.0, 6.0, 4.0, 4.0]) == "Down from 6.00 ms to 4.00 ms"
expect summary_of([4.0, 4.0, 8.0, 8.0, 4.0, 4.0, 5.0, 5.0]) == "+25% in builds 61–70, and 1 more"
expect summary_of([4.0, 9.0, 4.0]) == "Level at 4.00 ms, with 1 stray"
