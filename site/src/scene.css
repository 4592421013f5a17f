.scene {
  position: absolute;
  inset: 0;
  width: 100%;
  height: 100%;
  user-select: none;
  background: linear-gradient(light-dark(#a8d8e6, #141833), light-dark(#f6efd9, #4a3f6b) 70%);
}
