// Runs in the tab, and reads screenshots of it. Points are in the picture's own coordinates.
{
  const all = (selector) => [...document.querySelectorAll(selector)];

  function pointsAlong(shape) {
    const length = Math.floor(shape.getTotalLength() / 2);
    return Array.from({ length }, (_, i) => shape.getPointAtLength(2 * i));
  }

  // Whether a railing's bars, or anything within `margin` of them, stand in front of this point.
  function isBehind(point, railing, margin) {
    const height = Number(railing.querySelector(".bars").getAttribute("d").match(/,-(\S+)/)[1]);
    railing.foot ??= pointsAlong(railing.querySelector(".curb"));
    return railing.foot.some(
      ({ x, y }) =>
        Math.abs(point.x - x) <= margin && y - height - margin <= point.y && point.y <= y + margin,
    );
  }

  window.eye = {
    // Waits for the railings to stop ringing, and takes away the leaves.
    async keepStill() {
      while (all(".ringing").length > 0) await studio.wait(0.1);
      document.querySelector(".sheet").remove();

      // A picture that starts partway through a pixel may shift between one screenshot and the next.
      const onWholePixels = { position: "fixed", top: 0, left: 0, width: "1100px", zIndex: 1 };
      Object.assign(document.querySelector(".stage").style, onWholePixels);
    },

    // Hides every line but this one, if there is one, and draws it without dashes. The others are
    // drawn too faintly to see, since with no line at all Chromium smooths the bars' edges differently.
    showOnly(selector) {
      for (const line of all(".shaft, .trail, .chalk polyline, .best-path")) {
        line.style.strokeDasharray = "none";
        line.style.strokeOpacity = selector && line.matches(selector) ? 1 : 0.004;
      }
    },

    line: (selector) =>
      pointsAlong(document.querySelector(selector)).map((point) => ({
        x: point.x,
        y: point.y,
        isBehind: all(".railing").some((railing) => isBehind(point, railing, 1)),
        isInTheOpen: !all(".railing").some((railing) => isBehind(point, railing, 26)),
      })),

    // Each railing's color, and the points of its foot that lie just in front of its bars.
    feet: () =>
      all(".railing").map((railing) => ({
        color: getComputedStyle(railing.querySelector(".plaque circle")).fill.match(/\d+/g),
        points: pointsAlong(railing.querySelector(".curb")).map(({ x, y }) => ({ x, y: y + 3 })),
      })),

    async colorsAt(points, png) {
      const image = await createImageBitmap(new Blob([Uint8Array.fromBase64(png)]));
      const pen = new OffscreenCanvas(image.width, image.height).getContext("2d");
      pen.drawImage(image, 0, 0);
      const toScreen = document.querySelector(".yard").getScreenCTM();
      return points.map((point) => {
        const { x, y } = new DOMPoint(point.x, point.y).matrixTransform(toScreen);
        return [...pen.getImageData(x, y, 1, 1).data.slice(0, 3)];
      });
    },
  };
}
