stet 55

// This file makes the folder a project of its own, so that the package's checks skip it. Its
// programs import the package as a user's do, and one of them mustn't compile. The scripts in test/
// each copy one into a new project, and check it there.
