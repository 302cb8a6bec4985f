// This runs before the page does. Time then passes only when it's told to, so a handful's weight
// doesn't depend on this machine's speed.
{
  let now = 0;
  performance.now = () => now;

  // The page would take a longer step for a device's sleep.
  window.letPass = async milliseconds => {
    for (let left = milliseconds; left > 0; left -= 2000) {
      now += Math.min(left, 2000);
      await new Promise(requestAnimationFrame);
      await new Promise(resolve => setTimeout(resolve));
    }
  };
}
