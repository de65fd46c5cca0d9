@import "stet/look";

@palette { color: #e2b252; gray: warm }

.game {
  position: relative;
  height: 100dvh;
  overflow: hidden;
}

#gorge {
  position: absolute;
  inset: 0;
  width: 100%;
  height: 100%;
}
