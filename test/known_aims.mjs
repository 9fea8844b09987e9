// The aims that the scripts use most, as a turn and a power. site/src/known_aims.tests says what
// those of courtyard 1 play.
export const win = [57, 64];
export const drifter = [26, 8];

// The rest are for the courtyards that they name.
export const flurryIn3 = [-48, 100];
export const thirteenNotesIn4 = [7, 47];
export const winIn5 = [-60, 81];
export const winIn11 = [-130, 82];
export const winIn12 = [84, 81];
export const nineteenNotesIn16 = [60, 88];
