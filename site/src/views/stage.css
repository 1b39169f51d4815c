canvas { position: absolute; width: 100%; height: 100%; cursor: ew-resize; touch-action: pan-y }
