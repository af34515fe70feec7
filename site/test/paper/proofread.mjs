// Compares a print with the screen.
import { readSheets } from "./sheets.mjs";

// In inches.
const papers = {
  "Letter": { width: 8.5, height: 11 },
  "A4": { width: 8.27, height: 11.69 },
  "Letter, sideways": { width: 11, height: 8.5 },
  "A4, sideways": { width: 11.69, height: 8.27 },
};

// Runs in the page. It returns the page's name, and all the text of the step but its buttons, cut
// into the lines that should be printed one below another. What's side by side is one line.
function linesOnScreen() {
  const lines = new Map();
  const walker = document.createTreeWalker(document.body);
  for (let node; (node = walker.nextNode()); ) {
    const text = node.nodeType === Node.TEXT_NODE ? node.data : node.localName === "input" ? node.value : "";
    const parent = node.parentElement;
    if (text.trim() === "" || !parent.closest(".brand, main") || parent.closest("button, .button, .sr-only")) continue;
    const line = parent.closest(".brand, .line, .kit, .room-card > header, tr") ?? parent.closest("li, h1, h2, p, label") ?? parent;
    lines.set(line, [...(lines.get(line) ?? []), text.trim()]);
  }

  return [...lines].map(([line, texts]) => ({ text: texts.join(" ").replace(/ (?=[,.])/g, ""), isTableHead: line.matches("thead tr") }));
}

const lettersOf = (text) => [...text.replace(/\s/g, "").normalize("NFKC")];

const asWritten = (letters) => letters.toSorted((a, b) => a.place - b.place).map(({ char }) => char).join("");

// Whether the next letters down the sheets are just those of the line.
function beginsWith(letters, { text }) {
  const wanted = lettersOf(text).sort();
  return letters.slice(0, wanted.length).map(({ char }) => char).sort().join("") === wanted.join("");
}

// Prints what the browser shows, and throws unless each line can be read once, below the one before
// it, and no sheet is blank. Returns the lines that begin on each sheet.
export async function proofread(browser, paper) {
  const lines = await browser.run(linesOnScreen);
  const sheets = readSheets(await browser.print(papers[paper]));
  const blank = sheets.findIndex((letters) => letters.length === 0);
  if (blank >= 0) throw new Error(`sheet ${blank + 1} is blank`);

  const unread = sheets.flatMap((letters, sheet) => letters.map((letter) => ({ ...letter, sheet })));
  const printed = sheets.map(() => []);
  let tableHead;
  for (const line of lines) {
    // A table has its headings again at the top of each sheet.
    const isNewSheet = unread.length > 0 && printed[unread[0].sheet].length === 0;
    if (tableHead && isNewSheet && beginsWith(unread, tableHead)) unread.splice(0, lettersOf(tableHead.text).length);
    if (line.isTableHead) tableHead = line;

    const size = lettersOf(line.text).length;
    if (!beginsWith(unread, line)) {
      throw new Error(`"${line.text}" can't be read. In its place is "${asWritten(unread.slice(0, size))}"`);
    }

    printed[unread[0].sheet].push(line.text);
    unread.splice(0, size);
  }

  if (unread.length > 0) throw new Error(`"${asWritten(unread)}" is printed after the last line`);
  return printed;
}

export async function proofreadOnEachPaper(context, browser, step, plan) {
  await browser.show(step, plan);
  for (const paper in papers) await context.test(`${step} on ${paper}`, () => proofread(browser, paper));
}
