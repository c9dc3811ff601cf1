// Chooses which items to drop so that the ratio of two totals is as high or as low as possible.

pub module
