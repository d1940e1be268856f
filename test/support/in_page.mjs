// Helpers for the functions that a script runs in the page. `page.run` sends these along with each
// one, so they can use nothing from outside this file.

// Gives the page time to draw.
export const pause = () => new Promise((resolve) => setTimeout(resolve, 50));

export const box = (element) => element.getBoundingClientRect();

export const overlap = (a, b) => a.left < b.right && b.left < a.right && a.top < b.bottom && b.top < a.bottom;

// The field, tick, button or tab that has this label.
export const control = (label) => document.querySelector(`[aria-label="${label}"]`)
  ?? [...document.querySelectorAll("button, label")].find((it) => it.textContent === label);

export const printButtonText = () => document.querySelector("#print").textContent;
